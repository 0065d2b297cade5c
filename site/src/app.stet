import site
import ./editor/editor { Editor }
import ./notes/examples
import ./sheet/sheet { calculate }

// Notes are kept in the browser, so there's nothing to draw ahead of time.
const config = site.Config { render: :in_browser }

var text: Text = examples.moving
live rows = calculate(@text)

view Page() {
  <main><Editor text={@text} rows={@rows} on.edit={@text = value}/></main>
}
