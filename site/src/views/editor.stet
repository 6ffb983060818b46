// Where someone writes a script of their own.
import icons { Icon }
import page
import extra/code_view { CodeField, Mark }
import widgets/dialog
import ../bench
import ../cell { max_settings }
import ../examples { Example }
import ../parser { Mistake, mistake_in, without_comment }
import ../script { max_changes, max_updates }
import ../shelf

pub view EditButton() {
  var is_open = false

  // The draft outlasts Escape or a stray click outside.
  var draft = bench.script_text
  var draft_id = page.uuid()

  // What was typed before this stays on the shelf, under its old id.
  fn start_from(text: Str) {
    @draft = text
    @draft_id = page.uuid()
  }

  fn close() {
    start_from(bench.script_text)
    @is_open = false
  }

  <button class="raised" on.click={@is_open = true}>
    <Icon name={icons.file_pen}/>"Edit the script"
  </button>
  if @is_open {
    <dialog.Dialog aria-label="Edit the script" class="editor" on.close={@is_open = false}>
      <Editor
        draft={edit @draft}
        draft_id={@draft_id}
        on.choose={start_from(value)}
        on.cancel={close()}
        on.use={
          bench.set_script(@draft)
          close()
        }
      />
    </dialog.Dialog>
  }
}

view Editor(edit draft: Text, draft_id: Str, on.choose: Text, on.cancel, on.use) {
  live mistake = mistake_in(@draft)
  live marks: List<Mark> = if @mistake is some(found) { [mark_for(found, @draft)] } else { [] }

  // TOML's colors would show part of such a title as a comment.
  live has_hash_in_title = @draft.lines().any(line => without_comment(line).has('#'))

  <h2>"Your script"</h2>
  <p class="note">
    "List up to {max_settings} settings, and then up to {max_updates} updates that each change 1 to {max_changes} of them. "
    "A value is a whole number that fits in 32 bits, in decimal or as 0x and 1 to 8 hex digits. A setting that starts in hex is shown in hex. "
    "A # starts a comment, but in a title, a # with a digit straight after it is part of the title. "
    "All that you write is kept in this browser."
  </p>
  <div class="examples">
    <span class="note">"Start from"</span>
    for example in Example.all {
      <button class="small" on.click={on.choose(example.text)}>{example.title}</button>
    }
  </div>
  <Shelf draft_id={draft_id} on.choose={on.choose(value)}/>

  // The field keeps Tab for indenting. So Escape leaves the field, and only a second one the
  // dialog.
  <CodeField
    aria-label="Script"
    value={edit @draft}
    language={if @has_hash_in_title { "" } else { "toml" }}
    marks={@marks}
    autofocus
    on.input={shelf.keep_draft(draft_id, value)}
    on.keydown.escape.prevent={Window.focus("check")}
  />
  <p id="check" class="check" class.danger={@mistake is not none} role="status" tabindex="-1">
    if @mistake is some(found) {
      "Line {found.line}: {found.message}"
    } else {
      "The script is ready to run."
    }
  </p>
  <footer>
    <span class="note wide-only">"Tab indents. Escape leaves the text."</span>
    <button on.click={on.cancel()}>"Cancel"</button>
    <button class="primary" disabled={@mistake is not none} on.click={on.use()}>
      "Use this script"
    </button>
  </footer>
}

view Shelf(draft_id: Str, on.choose: Text) {
  live others = shelf.scripts.filter(kept => kept.id != draft_id)

  <div class="examples shelf" tabindex="-1">
    if not @others.is_empty() { <span class="note">"or one of yours"</span> }
    for kept in @others {
      <span class="kept">
        <button class="small" on.click={on.choose(kept.text)}>{kept.label}</button>
        <button
          class="small ghost icon delete"
          aria-label="Delete {kept.label}"
          disabled={kept.text == bench.script_text}
          on.click={
            if await dialog.confirm(
              "Delete “{kept.label}”?",
              accept: "Delete",
              is_destructive: true,
            ) {
              shelf.delete(kept.id)
            }
          }
        >
          <Icon name={icons.x}/>
        </button>
      </span>
    }
  </div>
}

fn mark_for(mistake: Mistake, text: Str) -> Mark {
  Mark { line: mistake.line, start: 0, end: text.lines().get(mistake.line - 1)?.size else 0 }
}
