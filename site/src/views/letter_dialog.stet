import icons { Icon }
import widgets/dialog
import ../rules/report { Report }
import ../words/letter { write_letter }
import ../words/voice { Language }

// Some mail programs cut off a longer link, and the letter with it.
const longest_mail_link = 2000

// The choice lasts from one letter to the next.
var language = Language.german

pub view LetterDialog(report: Report, is_copy: Bool, on.close) {
  var notice = ""
  live letter = write_letter(report, @language)

  action copy_letter() {
    restart if running

    is_copied = await Clipboard.write("{@letter.subject}\n\n{@letter.body}")
    @notice = if is_copied {
      "Copied."
    } else {
      "The browser wouldn't copy it. Select the text instead."
    }
  }

  fn choose(choice: Language) { (@language, @notice) = (choice, "") }

  seller = report.invoice.seller
  mail = @letter.mail_link(seller.email)

  <dialog.Dialog class="letter" aria-label="Letter to the supplier" on.close={on.close()}>
    <header>
      <hgroup><h2>"To {seller.name}"</h2><p>{seller.email}</p></hgroup>
      <div class="segmented" role="group" aria-label="Language">
        for choice in Language.all {
          <button aria-pressed={choice == @language} on.click={choose(choice)}>
            {choice.label}
          </button>
        }
      </div>
    </header>
    if is_copy {
      <p class="alert warning">
        "This is about your edited copy, which may differ from what the supplier sent."
      </p>
    }
    <div class="wording" lang={@language.code} tabindex="0">
      <strong>{@letter.subject}</strong>
      <p>{@letter.body}</p>
    </div>
    <footer>
      <span role="status">{@notice}</span>
      <button class="ghost" on.click={on.close()}>"Done"</button>
      if "{mail}".size <= longest_mail_link {
        <a class="button" href={mail}><Icon name={icons.mail}/>"Open as email"</a>
      }
      <button class="primary" autofocus on.click={copy_letter()}>
        <Icon name={icons.clipboard}/>"Copy the letter"
      </button>
    </footer>
  </dialog.Dialog>
}
