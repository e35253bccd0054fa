// What a manager can do with a waiting request.
import ../../src/summary { Summary }
import ./request_forms { RequestEditor }

pub view ManagerButtons(request: Summary) {
  var is_editing = false

  <div class="row">
    <button class="ghost" on.click={@is_editing = true}>"Edit"</button>
  </div>
  if @is_editing {
    <RequestEditor request={request} on.close={@is_editing = false}/>
  }
}
