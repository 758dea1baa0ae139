// The rules, which the lobby and the help dialog both show.
import icons { Icon }

pub view HowToPlay() {
  <ol>
    <li>
      <h3><Icon name={icons.map}/>"Map the heights"</h3>
      <p>
        "Every row and column has each height once, from 1 up to the size of the map. You both know the height at each tent, but the rest of your clues differ."
      </p>
    </li>
    <li>
      <h3><Icon name={icons.radio_tower}/>"Radio what you prove"</h3>
      <p>
        "Report a height and read out its call, such as “C3 is 4, otter”. Your partner types that in. Guesses won't send, and the call word catches a slip."
      </p>
    </li>
    <li>
      <h3><Icon name={icons.flag}/>"Meet at the top"</h3>
      <p>
        "Keep your clues to yourself, and trade only heights. Fill the map, and the summit shows how each discovery hung on the other's."
      </p>
    </li>
  </ol>
}
