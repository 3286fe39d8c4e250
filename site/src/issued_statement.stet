// An issued statement, under its button to print and any warnings.
import icons { Icon }
import ../../src/statements { StatementFile }
import ./statement_paper { StatementPaper }
import ./statement_warnings { PrintedWarnings }

pub view IssuedStatement(statement: StatementFile, site_id: Str) {
  live document = statement.document

  <title>"Statement {@document.number}"</title>
  <header class="screen-only">
    <hgroup>
      <h1>"Statement {@document.number}"</h1>
      <p><a href="/sites/{site_id}"><bdi>{@document.findings.site}</bdi></a></p>
    </hgroup>
    <button class="primary" on.click={Window.print()}>
      <Icon name={icons.printer}/>"Print or save as PDF"
    </button>
  </header>
  <PrintedWarnings warnings={statement.warnings} total={@document.findings.tally.minutes}/>
  <StatementPaper document={@document}/>
}
