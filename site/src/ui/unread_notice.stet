// Says that the saved design couldn't be read, and offers what was saved.
import ../unread

pub view UnreadNotice() {
  text = unread.text else return

  <div class="unread alert warning" role="alert">
    <p>
      "Your saved design couldn't be read. When that happens, the page opens with the example. What was saved is kept until you dismiss this."
    </p>
    <button
      on.click={Files.download(Files.from_bytes("unread.box.json", "application/json", text))}
    >
      "Download what was saved"
    </button>
    <button class="ghost" on.click={unread.dismiss()}>"Dismiss"</button>
  </div>
}
