// The rules, for the player.
import widgets/shortcuts
import ./chick { feathers_from }
import ./game { low_strength }
import ./journal { thrifty_drops }
import ./keys
import ./modal { Modal }
import ./weather { Weather }

pub view Help(on.close) {
  <Modal title="How to play" on.close={on.close()}>
    <p>
      "The robin brings one letter at a time, and you can see the next three. Fledge all four chicks before night falls."
    </p>
    <ol>
      <li>
        <b>"Feed. "</b>
        "Tap a chick, or drag the letter to it. It opens its beak only if its letters would still begin a listed word."
      </li>
      <li>
        <b>"Digest. "</b>
        "A finished word turns gold. Digest it now, or extend it for a bigger meal: each letter after the second grows a feather."
        <div class="meals"><Meal word="ant"/><Meal word="ants"/><Meal word="antler"/></div>
      </li>
      <li>
        <b>"Share. "</b>
        "Every letter that a chick doesn't get makes it hungrier. If its bar empties, the day is lost."
      </li>
      <li><b>"Drop. "</b>"If a letter is no use, let it fall to the grass."</li>
      <li>
        <b>"Skip. "</b>
        "If no chick can take the letter, one press drops the whole run. It stops when a chick can take the robin's letter, when one must be fed within {low_strength} letters, or at the day's last letter. Each skipped letter counts as a drop."
      </li>
      <li>
        <b>"Cough. "</b>
        "A stuck chick can cough up the last letter that it holds. That takes no time, but counts as a drop. The brood shares {Weather.sunny.coughs} coughs on a sunny day, {Weather.breezy.coughs} on a breezy one and {Weather.stormy.coughs} on a stormy one. After the last letter, the day goes on while coughing and digesting could still fledge all four."
      </li>
    </ol>
    <p>
      "Winning earns a star. Earn two more by dropping {thrifty_drops} letters or fewer, and by taking nothing back. Every day can be won, since its letters are real words shuffled together."
    </p>
    <details>
      <summary>"Keyboard"</summary>
      <shortcuts.Sheet commands={keys.commands()}/>
    </details>
  </Modal>
}

view Meal(word: Str) {
  <span class="meal"><b>{word.upper_ascii()}</b>" +{feathers_from(word)}"</span>
}
