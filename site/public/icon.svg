<svg xmlns="http://www.w3.org/2000/svg" viewBox="-16 -16 32 32">
  <path d="M0,0 -14,-8 0,-16 14,-8Z" fill="#f2b632"/>
  <path d="M0,0 -14,-8 -14,8 0,16Z" fill="#17808c"/>
  <path d="M0,0 14,-8 14,8 0,16Z" fill="#d23a4a"/>
</svg>
