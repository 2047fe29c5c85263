// The built-in list, to look through by a word's first letters.
import ./hints { Shelf, shelves }
import ./modal { Modal }

const shelf_limit = 48

pub view WordList(letters: Str, on.close) {
  var typed: Text = letters
  live found = shelves(@typed.trim().lower_ascii())
  live count = @found.sum(shelf => Int(shelf.words.size))

  <Modal title="The word list" on.close={on.close()}>
    <label>
      "Words that begin with"
      <input value={edit @typed} autocomplete="off" autocapitalize="none" spellcheck="false"/>
    </label>
    <p class="count muted" role="status">
      if @count == 0 {
        "No listed word begins that way."
      } else {
        "{@count.with_commas()} {if @count == 1 { "word" } else { "words" }}"
      }
    </p>
    <dl class="shelves" tabindex="0" aria-label="Words">
      for shelf in @found { <ShelfRow shelf={shelf}/> }
    </dl>
  </Modal>
}

view ShelfRow(shelf: Shelf) {
  <dt>{shelf.feathers.with_noun("feather", "feathers")}</dt>
  <dd>
    {shelf.words.first_items(shelf_limit).join(" ")}
    if shelf.words.size > shelf_limit {
      " "<span class="muted">"and {(shelf.words.size - shelf_limit).with_commas()} more"</span>
    }
  </dd>
}
