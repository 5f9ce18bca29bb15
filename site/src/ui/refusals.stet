// Says which entries were turned down. Leaving a field often closes its panel, covers it or scrolls
// it away, so the message is a toast, which shows over everything.
import widgets/toasts
import ../design/entry { Field }
import ../studio

// The fields whose latest entry was turned down, until their messages are dismissed.
var refused = List<Field>()

pub fn report(field: Field) {
  if not @refused.has(field) { @refused.push(field) }
}

pub fn withdraw(field: Field) { @refused.retain(other => other != field) }

pub view Refusals() {
  for field in @refused key field { <Refusal field={field}/> }
}

view Refusal(field: Field) {
  // It follows the design, so after an Undo it still gives the size that's in use.
  live message = field.refusal(studio.design)

  // Only a toast that has a button goes when its task is stopped.
  task show {
    restart on @message

    _ = await toasts.show_with_button(@message, "OK", kind: :error, duration: 0s)
    withdraw(field)
  }
}
