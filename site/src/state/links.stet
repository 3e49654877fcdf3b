// Links to clouds, such as /?cloud=deep-77.
import browser
import router
import widgets/toasts
import ../rules/cloud { read_code }
import ./session
import ./survey

// Opens the cloud that the page's address names, if it names one. A cloud's own link keeps its
// survey while the dust is there, and after that starts a fresh one.
pub fn follow() {
  code = router.query("cloud") else return
  match read_code(code) {
    none => toasts.show("That link doesn't name a cloud.", kind: :warning)
    some(id) => if id != survey.current.id() or survey.current.is_revealed { session.switch_to(id) }
  }

  await until not session.switch_to.running

  // Otherwise a reload would wipe a verdict, or go back to the link's cloud long after it was left.
  router.replace("/")
}

pub action copy_link() {
  skip if running

  link = "{window.origin}{window.location.pathname}?cloud={survey.current.id().code()}"
  if await Clipboard.write(link) {
    toasts.show("Link copied. It opens this same cloud.", kind: :success)
  } else {
    toasts.show("This cloud's link is {link}", duration: 0s)
  }
}
