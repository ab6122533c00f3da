// Says that the saved dig couldn't be read, and offers its text so that the counts can be rescued.
import browser
import icons { Icon }
import ../bench
import ../samples { Sample }

pub view RescueNotice(text: Str) {
  live is_sample = Sample.all.any(sample => sample.title == bench.study.title)

  <div class="alert warning rescue">
    <p role="alert">
      if @is_sample {
        "Your saved dig couldn't be read, so this is a sample."
      } else {
        "Your saved dig couldn't be read, so a sample was opened in its place."
      }
    </p>
    <button class="small" on.click={Files.download(File([text], "Saved dig.txt"))}>
      <Icon name={icons.download}/>"Download the saved text"
    </button>
    <button
      class="ghost icon small"
      aria-label="Dismiss this notice"
      on.click={bench.forget_unread_text()}
    >
      <Icon name={icons.x}/>
    </button>
  </div>
}
