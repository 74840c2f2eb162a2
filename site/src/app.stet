import icons { Icon }
import widgets/toasts
import ./state/editor
import ./views/workbench { Workbench }

view Page() {
  <div class="app">
    <header class="bar">
      <h1><Icon name={icons.heart_pulse}/>"Heart Rhythm Ladder Editor"</h1>
      <div class="actions">
        <button
          class="ghost icon"
          aria-label="Undo"
          disabled={not editor.can_undo}
          on.click={editor.undo()}
        >
          <Icon name={icons.undo_2}/>
        </button>
        <button
          class="ghost icon"
          aria-label="Redo"
          disabled={not editor.can_redo}
          on.click={editor.redo()}
        >
          <Icon name={icons.redo_2}/>
        </button>
      </div>
    </header>
    <main><Workbench/></main>
    <toasts.ToastList/>
  </div>
}
