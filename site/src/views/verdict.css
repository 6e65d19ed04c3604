@media (max-width: 24rem), (max-height: 32rem) and (orientation: landscape) {
  .kind { display: none }
}
