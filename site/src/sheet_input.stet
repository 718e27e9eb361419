// Where a spreadsheet's rows are pasted, or its file is chosen or dropped.
import icons { Icon }
import uploads
import widgets/toasts
import ../../share/sheet_rows { Problem }

const max_file_bytes = 1_000_000

pub view SheetInput(edit text: Text, example: Str) {
  action open(files: List<File>) {
    restart if running

    file = files.first() else return
    contents = if Files.size(file) <= max_file_bytes { await Files.read_text(file) } else { none }
    @text =
      contents else return toasts.show("Choose a CSV file in UTF-8, of up to 1 MB.", kind: :error)
  }

  // This is outside the drop zone, since cells that are pasted may come with a picture of
  // themselves.
  <label>
    "Rows to import"
    <textarea
      class="sheet-text"
      rows="5"
      spellcheck="false"
      placeholder={example}
      value={edit @text}
    ></textarea>
  </label>
  <uploads.DropZone class="row" on.files={open(value)}>
    <uploads.FileButton accept=".csv,.tsv,.txt" multiple={false} on.files={open(value)}>
      <Icon name={icons.upload}/>"Choose a CSV file"
    </uploads.FileButton>
    <span class="muted">"Or drop one here, or paste cells from a spreadsheet above."</span>
  </uploads.DropZone>
}

pub view Problems(problems: List<Problem>) {
  <div class="alert danger" role="alert">
    <div>
      <strong>"Nothing can be imported until these lines are mended."</strong>
      <ul class="problems">
        for problem in problems { <li>"Line {problem.line}: {problem.message}"</li> }
      </ul>
    </div>
  </div>
}
