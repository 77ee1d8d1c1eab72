// A promise's owners, in the order that they held it.
import avatar { Avatar }
import ../../src/promise_view { PromiseView, ShownAssignment }

pub view OwnerList(promise: PromiseView) {
  <section class="owners">
    <header><h2>"Owners"</h2></header>
    if promise.assignments.is_empty() { <p class="empty">"Nobody has been assigned yet."</p> }
    <ul class="list">
      for shown in promise.assignments key shown.assignment.id { <OwnerRow shown={shown}/> }
    </ul>
  </section>
}

view OwnerRow(shown: ShownAssignment) {
  <li>
    <Avatar name={shown.owner.name}/>
    <div><strong>{shown.owner.text()}</strong><small>{shown.assignment.span.text()}</small></div>
  </li>
}
