// The help, which says how to play.
import widgets/dialog
import ./rules/evening { top_till }
import ./rules/heat
import ./rules/score { seconds_allowed }

pub var is_up = false

pub fn open() { @is_up = true }

// The children list the keys.
pub view Help(children: view()) {
  <dialog.Dialog aria-label="How to play" on.close={@is_up = false}>
    <div class="stack">
      // The focus would otherwise go to the button, and scroll the rules out of sight.
      <h2 tabindex="-1" autofocus>"Spin a Sugar Cloud"</h2>
      <p>
        "Pour some sugar, and hold the stick down among the threads to twirl it. "
        "Move slowly, and the cloud grows large and airy. "
        "The best threads come between {heat.threads_from} and {heat.threads_to} °C."
      </p>
      <p>
        "Old sugar spoils the next cloud, so wipe down between orders with the brush, or W. "
        "That clears the cup, the bowl and the stick, and costs no coins. "
        "If the cloud is open, close it first."
      </p>
      <p>
        "Five customers come each evening. Make the cloud on their card and serve it, "
        "and they pay a coin for each of these."
      </p>
      <ul>
        <li>
          <strong>"Colors. "</strong>
          "Each one is at least a tenth of the cloud, and together they're at least four fifths. "
          "Otherwise the customer refuses it, and waits on."
        </li>
        <li>
          <strong>"Pattern. "</strong>
          "For layers, pour the inside color first. For marbling, pour both at once. "
          "For clean layers, twirl from the first pour, and keep away from the wall."
        </li>
        <li><strong>"Weight. "</strong>"If it's too heavy, tear it open and pinch some off."</li>
        <li><strong>"Airiness. "</strong>"It's neither dense nor a lollipop."</li>
        <li>
          <strong>"Time. "</strong>
          "You have {seconds_allowed} seconds. The clock stops while the cloud is open, "
          "the vendor has the stick, or a question or this help is up."
        </li>
      </ul>
      <p>
        "After the fifth sale it's closing time, and you can try for all {top_till} coins next evening."
      </p>
      <p>
        "With the picture focused, the arrow keys move the stick, and Space twirls it. "
        "Once the cloud is torn open, they move a ring, and Space pinches there."
      </p>
      children()
      <button class="primary" on.click={@is_up = false}>"Back to the stall"</button>
    </div>
  </dialog.Dialog>
}
