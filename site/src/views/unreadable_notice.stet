import icons { Icon }
import ../state/unreadable

pub view UnreadableNotices() {
  <div class="notices">
    for each in unreadable.offered {
      <div class="alert warning unreadable" role="alert">
        <p>"The saved drawing couldn't be read, so the sample was opened in its place."</p>
        <button class="small" on.click={unreadable.download(each)}>
          <Icon name={icons.download}/>"Download its text"
        </button>
        <button class="small" on.click={unreadable.dismiss(each)}>"Dismiss"</button>
      </div>
    }
  </div>
}
