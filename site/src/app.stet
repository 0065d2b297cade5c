import site
import widgets/toasts
import widgets/tooltips
import ./editor/editor { Editor }
import ./notes/examples

// Notes are kept in the browser, so there's nothing to draw ahead of time.
const config = site.Config { render: :in_browser }

var text: Text = examples.moving

view Page() {
  <main><Editor text={@text} on.edit={@text = value}/></main>
  <toasts.ToastList/>
  <tooltips.Tooltips/>
}
