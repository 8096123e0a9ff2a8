// A shift's notice, and the form in which its lead writes it.
import editing { Draft }
import icons { Icon }
import ../../src/notice
import ../../src/roster { Roster }

pub view NoticeBoard(shift: Roster) {
  var is_editing = false

  if shift.may_write_notice or not shift.notice.is_blank() {
    <aside aria-label="Notice for the crew">
      <Icon name={icons.megaphone}/>
      if @is_editing {
        <NoticeForm shift={shift} on.close={@is_editing = false}/>
      } else {
        if shift.notice.is_blank() {
          <p class="muted">"Is there anything that the crew should know?"</p>
        } else {
          <p>{shift.notice}</p>
        }
        if shift.may_write_notice {
          <button class="small" on.click={@is_editing = true}>"Edit notice"</button>
        }
      }
    </aside>
  }
}

view NoticeForm(shift: Roster, on.close) {
  var draft = Draft.of(shift.notice)

  <form
    edits={edit @draft}
    key={shift.day}
    on.submit={
      await Server.notice.write(shift.day, form)
      on.close()
    }
  >
    <div><textarea aria-label="Notice" value={edit @draft} autofocus></textarea></div>
    <footer>
      <button class="primary">"Save notice"</button>
      <button type="button" on.click={on.close()}>"Cancel"</button>
    </footer>
  </form>
}
