import icons { Icon }
import widgets/dialog
import widgets/tabs
import widgets/toasts
import widgets/tooltips
import ./state/commands
import ./state/editor
import ./state/library
import ./state/screen { Screen }
import ./views/gallery { Gallery }
import ./views/handout { Handout }
import ./views/help { Help }
import ./views/workbench { Workbench }

view Page() {
  <div class="app" on.keydown={commands.hear_page(event)}>
    <header class="bar">
      <h1><Icon name={icons.heart_pulse}/>"Heart Rhythm Ladder Editor"</h1>
      <tabs.Tabs
        id="screens"
        aria-label="Screens"
        items={Screen.all}
        selected={screen.current}
        on.select={screen.show(value)}
      >
        view label(choice) {
          <Icon name={if choice == :editor { icons.pencil } else { icons.printer }}/>{choice.label}
        }
      </tabs.Tabs>
      <Actions/>
    </header>
    <main>
      <tabs.Panel id="screens">
        match screen.current {
          :editor => <Workbench/>
          :handout => <Handout/>
        }
      </tabs.Panel>
    </main>
    if library.is_open { <Gallery/> }
    if commands.shows_help { <Help/> }
    <dialog.ConfirmDialog/>
    <toasts.ToastList/>
    <tooltips.Tooltips/>
  </div>
}

view Actions() {
  <div class="actions">
    <button
      class="ghost icon"
      aria-label="Help"
      data-tip="How it works, and the keys"
      on.click={commands.run(:help)}
    >
      <Icon name={icons.circle_question_mark}/>
    </button>
    <button
      class="ghost icon"
      aria-label="Undo"
      data-tip="Undo"
      disabled={not editor.can_undo}
      on.click={editor.undo()}
    >
      <Icon name={icons.undo_2}/>
    </button>
    <button
      class="ghost icon"
      aria-label="Redo"
      data-tip="Redo"
      disabled={not editor.can_redo}
      on.click={editor.redo()}
    >
      <Icon name={icons.redo_2}/>
    </button>
    <button
      class="ghost icon"
      aria-label="Download"
      data-tip="Download as a file"
      on.click={library.download()}
    >
      <Icon name={icons.download}/>
    </button>
    <button class="ghost" disabled={library.is_saved} on.click={library.save()}>
      if library.is_saved {
        <Icon name={icons.check}/>"Saved"
      } else {
        <Icon name={icons.save}/>"Save"
      }
    </button>
    <button class="library" on.click={library.show()}><Icon name={icons.library}/>"Library"</button>
  </div>
}
