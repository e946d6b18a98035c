// The form in which engineering's list is pasted, opened or corrected.
import uploads { FileButton }
import widgets/dialog { AlertDialog }
import ../rules/parts_list
import ../state/work
import ./problems { Alert }

pub view ListDialog(on.close) {
  var text = work.saved.parts_csv
  var opened_on = work.saved.parts_csv
  var problem = work.list_problem else ""

  action read_file(file: File) {
    restart if running

    match await Files.read_text(file) {
      some(contents) => (@text, @problem) = (contents, "")
      none =>
        @problem = "{Files.name(file)} isn't UTF-8 text. Save it as “CSV UTF-8” and try again."
    }
  }

  fn use_list() {
    _ = parts_list.parse(@text) catch unreadable {
      @problem = unreadable.message
      return
    }

    work.use_list(@text, @opened_on) catch _ {
      @problem = "Another tab has changed the list since this form opened. "
        + "Copy any text that you need, then cancel and open the form again."
      return
    }

    on.close()
  }

  <AlertDialog aria-label="Engineering's parts list" style.width="44rem" on.close={on.close()}>
    <form on.submit={use_list()}>
      <h2>"Engineering's parts list"</h2>
      <p class="muted">
        "Paste CSV or cells from a spreadsheet. The columns are Part number and Quantity, which is "
        "for the whole machine, and optionally Description and Sold only in kit."
      </p>
      <textarea
        class="part"
        aria-label="Parts list text"
        spellcheck="false"
        value={edit @text}
      ></textarea>
      <Alert problem={@problem}/>
      <footer>
        <FileButton
          accept=".csv,.tsv,.txt"
          multiple={false}
          on.files={for file in value { read_file(file) }}
        >
          "Open a file"
        </FileButton>
        <button type="button" on.click={on.close()}>"Cancel"</button>
        <button class="primary">"Use this list"</button>
      </footer>
    </form>
  </AlertDialog>
}
