// The library's dialog, with a card for each saved rhythm and each example.
import icons { Icon }
import uploads
import widgets/dialog
import ../rules/conduction { conduct }
import ../rules/examples { examples }
import ../rules/rhythm { Rhythm }
import ../rules/sheet_code { coded_trace }
import ../state/library
import ./paper { Thumbnail }

pub view Gallery() {
  <dialog.Dialog class="gallery" aria-label="Library" on.close={library.close()}>
    <div class="top">
      <h2>"Library"</h2>
      <button on.click={library.open(Rhythm {})}><Icon name={icons.plus}/>"New rhythm"</button>
      <uploads.FileButton
        accept=".json,application/json"
        multiple={false}
        on.files={for file in value { library.open_file(file) }}
      >
        <Icon name={icons.folder_open}/>"Open a file"
      </uploads.FileButton>
      <button class="ghost icon" aria-label="Close" on.click={library.close()}>
        <Icon name={icons.x}/>
      </button>
    </div>
    <h3>"Saved in this browser"</h3>
    if library.was_refused {
      <p class="alert warning">
        "The browser refused the latest changes to this list, so they'll be lost when the page is closed. Download what you want to keep."
      </p>
    } else if library.is_unreadable {
      <p class="alert warning">
        "The rhythms that were saved here can't be read. They may be from another version of this page. Saving one now starts a new list."
      </p>
    } else if library.rhythms.is_empty() and library.unreadable_count == 0 {
      <p class="muted">"Rhythms that you save will be here."</p>
    }
    if library.unreadable_count > 0 {
      <p class="alert warning">
        "{library.unreadable_count.with_noun("saved rhythm", "saved rhythms")} can't be read, and may be from another version of this page. What can't be read is kept, whatever else you save or delete."
      </p>
    }
    <ul class="cards saved" tabindex="-1">
      for i, rhythm in library.rhythms key i {
        <li>
          <Card rhythm={rhythm} label="Open saved {rhythm.name()}"/>
          <button
            class="ghost icon small delete"
            aria-label="Delete {rhythm.name()}"
            on.click={library.delete(rhythm.name())}
          >
            <Icon name={icons.trash_2}/>
          </button>
        </li>
      }
    </ul>
    <h3>"Examples to start from"</h3>
    <ul class="cards">
      for rhythm in examples key rhythm.title {
        <li><Card rhythm={rhythm} label="Open {rhythm.name()}"/></li>
      }
    </ul>
  </dialog.Dialog>
}

view Card(rhythm: Rhythm, label: Str) {
  live trace = coded_trace(conduct(rhythm))

  <button
    class="plain tile"
    aria-label={label}
    aria-description="Sheet {@trace.code}"
    on.click={library.open(rhythm)}
  >
    <Thumbnail line={@trace.line} length={rhythm.length.ms}/>
    <span class="name">
      <b dir="auto">{rhythm.name()}</b><span class="sheet-code">{@trace.code}</span>
    </span>
  </button>
}
