import browser
import ./picture/painter { paint }
import ./rules/evening { Evening }

view Page() {
  <main>
    <canvas
      role="img"
      aria-label="The restaurant"
      on.mount={paint(element, 900, 780, Evening(1).freeze.scene)}
    ></canvas>
  </main>
}
