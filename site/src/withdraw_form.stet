// The dialog in which a statement is withdrawn.
import widgets/dialog
import ../../src/promise_view { ShownStatement }
import ../../src/withdrawals
import ./layout { Field, FormButtons }

pub view WithdrawDialog(promise_id: Text, statement: ShownStatement, on.close) {
  <dialog.AlertDialog aria-label="Withdraw this statement" on.close={on.close()}>
    <hgroup>
      <h2>"Withdraw this statement?"</h2>
      <p>"{statement.author.name} said “{statement.kind.name}” for {statement.span.text()}."</p>
    </hgroup>
    <form
      key={statement.id}
      on.submit={
        await Server.withdrawals.withdraw(promise_id, statement.id, form)
        await on.close()
      }
    >
      <Field label="Reason" name="reason" required autofocus autocomplete="off"/>
      <small class="muted">
        "It will stop counting, and stay on the record with your reason. This can't be undone."
      </small>
      <FormButtons accept="Withdraw" on.cancel={on.close()}/>
    </form>
  </dialog.AlertDialog>
}
