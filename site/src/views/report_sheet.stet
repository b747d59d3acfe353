// The report, exactly as it will be sent.
import browser
import icons { Icon }
import widgets/toasts
import ../logbook
import ../rules/report

pub view ReportSheet() {
  live text = report.write(logbook.current, logbook.zone, logbook.is_example)
  live is_empty = report.lines_of(logbook.current).is_empty()

  action copy_report() {
    skip if running

    if await Clipboard.write(@text) {
      toasts.show("The report is on the clipboard.", kind: :success)
    } else {
      toasts.show("This browser wouldn't copy it. Download it instead.", kind: :error)
    }
  }

  fn download() {
    Files.download(File([@text], report.file_name(logbook.current, logbook.is_example)))
  }

  <section class="panel" id="report" aria-labelledby="report-title">
    <header>
      <h2 id="report-title">"Report"</h2>
      <div class="row">
        <button disabled={@is_empty} on.click={copy_report()}>
          <Icon name={icons.clipboard}/>"Copy"
        </button>
        <button class="primary" disabled={@is_empty} on.click={download()}>
          <Icon name={icons.download}/>"Download"
        </button>
      </div>
    </header>
    if not logbook.findings.is_empty() {
      <p class="muted">
        <a href="#checks">
          "{logbook.findings.size.with_noun("check is", "checks are")} still open."
        </a>
        if logbook.findings.any(finding => not finding.is_across_nights()) {
          " What's doubtful is marked below, and what's impossible is left out."
        }
      </p>
    }
    <pre class="paper" tabindex="0">{@text}</pre>
  </section>
}
