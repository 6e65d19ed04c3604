// Presses the built page with a mouse, a pen or fingers, for the scripts beside this file.
import { drawn, run, send } from "./chromium.mjs"

// Row 12.5 is halfway down row 12, and column 7.5 is on the side between columns 7 and 8.
export const onCloth = (row, column) => run(`new DOMPoint(${column * 20}, ${row * 34.641})
  .matrixTransform(document.querySelector("#board").getScreenCTM()).toJSON()`)

export const middleOf = label => run(`(
  box => ({ x: box.x + box.width / 2, y: box.y + box.height / 2 })
)([...document.querySelectorAll("button, .piece")]
  .find(it => (it.ariaLabel ?? it.textContent.trim()) === "${label}").getBoundingClientRect())`)

// This acts on just the fingers that are listed, but an end with none lifts them all.
export async function touch(type, ...fingers) {
  const touchPoints = fingers.map(({ id, x, y }) => ({ id, x, y }))
  await send("Input.dispatchTouchEvent", { type, touchPoints })
  await drawn()
}

export async function press(pointerType, from, to = from) {
  if (pointerType === "finger") {
    await touch("touchStart", { id: 9, ...from })
    if (to !== from) await touch("touchMove", { id: 9, ...to })
    return touch("touchEnd", { id: 9, ...to })
  }

  const steps = [
    ["mouseMoved", from, "none"],
    ["mousePressed", from, "left"],
    ["mouseMoved", to, "left"],
    ["mouseReleased", to, "left"],
  ]
  for (const [type, { x, y }, button] of steps) {
    await send("Input.dispatchMouseEvent", { type, x, y, pointerType, button, clickCount: 1 })
  }
  await drawn()
}
