// Giving a tree to someone else, and opening one that was given.
import browser
import icons { Icon }
import router
import widgets/dialog
import widgets/toasts
import ./gardener
import ./label
import ./recording

task open_link {
  text = router.query("tree") else return

  // A reload should come back to the gardener's own work, and not to the link. The page may be in
  // any folder. One whose path starts with two slashes can't be named, and keeps its address.
  if Href.on_this_site(window.location.pathname) is some(page) { router.replace(page) }
  garden = label.read_link(text) else {
    toasts.show("That link doesn't describe a tree. It may have been cut short.", kind: :error)
    return
  }

  if garden == gardener.garden { return }
  gardener.visit(garden)
  toasts.show(
    "This tree came from your link. Undo goes back to yours, and a change sets yours aside in the Nursery.",
    duration: 8s,
  )
}

action download() {
  skip if running

  Files.download(await recording.record(copy gardener.garden) catch _ { return report_failure() })
}

action download_life() {
  skip if running

  garden = copy gardener.garden
  if recording.is_too_long(garden) {
    toasts.show(
      "Its life is over ten minutes long, which is too much for one file. A quicker tempo or a shorter motif would shorten it.",
      kind: :warning,
      duration: 8s,
    )
    return
  }

  Files.download(await recording.record_life(garden) catch _ { return report_failure() })
}

fn report_failure() {
  toasts.show("This browser couldn't record the tree.", kind: :error)
}

pub view ShareButton() {
  var is_open = false

  <button class="ghost" on.click={@is_open = true}>
    <Icon name={icons.share_2}/><span class="label">"Share"</span>
  </button>
  if @is_open {
    <dialog.Dialog aria-label="Share your tree" on.close={@is_open = false}>
      <h2>"Share your tree"</h2>
      <Link/>
      <div class="downloads">
        <button aria-busy={download.running} on.click={download()}>
          <Icon name={icons.download}/>"Download one loop as sound"
        </button>
        <button aria-busy={download_life.running} on.click={download_life()}>
          <Icon name={icons.download}/>"Download its life as sound"
        </button>
      </div>
      <footer><button on.click={@is_open = false}>"Done"</button></footer>
    </dialog.Dialog>
  }
}

view Link() {
  var page = window.location.origin + window.location.pathname
  live link = "{@page}?tree={label.write(gardener.garden)}"

  action copy_link() {
    skip if running

    if await Clipboard.write(@link) {
      toasts.show("The link is copied.", kind: :success)
    } else {
      toasts.show(
        "This browser wouldn't copy it. Select the link and copy it by hand.",
        kind: :warning,
      )
    }
  }

  <p>
    "The link holds the whole tree, its life and its motif, for a friend to hear and go on pruning."
  </p>
  <div class="input">
    <input aria-label="Link" readonly value={@link}/>
    <button on.click={copy_link()}>"Copy"</button>
  </div>
}
