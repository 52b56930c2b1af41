// The less common things to do with a book: downloading its dates, and renaming, canceling or
// restoring it.
import browser
import calls
import editing { Draft }
import icons { Icon }
import widgets/dialog
import widgets/menus
import widgets/toasts
import ../../share/calendar_file
import ../../src/books { Book }
import ./layout { Field }

pub view BookMenu(book: Book) {
  live decision = calls.deciding_on(book.plan)
  var is_editing = false

  action cancel() {
    skip if running

    is_sure = await dialog.confirm(
      "Cancel both readings of {book.details.title}?",
      detail: "Its weeks go to whoever books them next.",
      accept: "Cancel the booking",
      decline: "Keep it",
      is_destructive: true,
    )

    if not is_sure { return }
    await Server.books.cancel(book.id, @decision.seen)
    toasts.show("The booking is canceled.")
  }

  fn download() {
    text = calendar_file.write(book.id, book.details.title, book.plan, Clock.now())
    Files.download(File([text], "two-passes.ics"))
  }

  if book.stage is not :canceled or book.allowed.has(:rename) {
    <menus.Menu aria-label="More" class="icon">
      view label() { <Icon name={icons.ellipsis}/> }
      if book.stage is not :canceled {
        <menus.MenuItem on.click={download()}>"Download for your calendar"</menus.MenuItem>
      }
      if book.allowed.has(:rename) {
        <menus.MenuItem on.click={@is_editing = true}>"Edit the title or note"</menus.MenuItem>
      }
      if book.allowed.has(:cancel) {
        <menus.MenuItem class="danger" on.click={cancel()}>"Cancel this booking…"</menus.MenuItem>
      }
    </menus.Menu>
  }
  if @is_editing {
    <DetailsEditor book={book} on.close={@is_editing = false}/>
  }
}

pub view RestoreButton(book: Book) {
  live decision = calls.deciding_on(book.plan)

  <form
    class="restore"
    on.submit={
      await Server.books.restore(book.id, @decision.seen)
      toasts.show("The booking is restored.", kind: :success)
    }
  >
    <div><button><Icon name={icons.undo_2}/>"Restore this booking"</button></div>
  </form>
}

view DetailsEditor(book: Book, on.close) {
  var draft = Draft.of(book.details)

  <dialog.Dialog aria-label="Edit the title or note" on.close={on.close()}>
    <form
      edits={edit @draft}
      key={book.id}
      on.submit={
        await Server.books.rename(book.id, form)
        on.close()
      }
    >
      <h2>"Edit the title or note"</h2>
      <Field label="Title" value={edit @draft.title} required autofocus/>
      <label>"Note to the editor" <textarea value={edit @draft.note}></textarea></label>
      <footer>
        <button type="button" on.click={on.close()}>"Close"</button>
        <button class="primary">"Save"</button>
      </footer>
    </form>
  </dialog.Dialog>
}
