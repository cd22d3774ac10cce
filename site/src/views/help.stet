// How to play, for the title card and the pause dialog.
import icons { Icon }

pub view Help() {
  <ul>
    <li>
      <Icon name={icons.leaf}/>
      <span>
        <strong>"Eat willow. "</strong>
        <span class="with-keys">
          <kbd>"↑"</kbd>
          " crawls and "
          <kbd>"←"</kbd>" "
          <kbd>"→"</kbd>
          " steer, or hold the mouse where you want to go."
        </span>
        <span class="with-touch">
          "Hold a finger where you want to go, or close by to turn on the spot."
        </span>
      </span>
    </li>
    <li>
      <Icon name={icons.sprout}/>
      <span>
        <strong>"Grow. "</strong>
        "A sweet leaf gives 5 in June, 2 until July 20, then 1. Each 200 earns a winter moult, up to six, for a longer bite."
      </span>
    </li>
    <li>
      <Icon name={icons.map}/>
      <span>
        <strong>"Move on. "</strong>
        "An eaten leaf is bitter and prickly next summer, and gives 1. On the map, sweet is green, bitter purple and eaten black."
      </span>
    </li>
    <li>
      <Icon name={icons.sun}/>
      <span>
        <strong>"Bask. "</strong>
        "Lie still, side-on to the sun. The warmer you are, the faster you crawl."
      </span>
    </li>
    <li>
      <Icon name={icons.shell}/>
      <span>
        <strong>"Roll. "</strong>
        "Hold "
        <kbd class="with-keys">"Space"</kbd>
        <span class="with-touch">"the curl button"</span>
        " to curl up and tumble downhill. Once a summer, "
        <span class="with-keys">"press " <kbd>"B"</kbd></span>
        <span class="with-touch">"tap “Take back”"</span>
        " within three days to undo your latest roll."
      </span>
    </li>
    <li>
      <Icon name={icons.snowflake}/>
      <span>
        <strong>"Choose where to freeze. "</strong>
        "Hollows have the best willows, but ridges thaw first, for more of June."
      </span>
    </li>
  </ul>
}
