import widgets/tooltips
import ./views/masthead { Masthead }
import ./views/workshop { Workshop }

view Page() {
  <div class="page">
    <Masthead/>
    <main><Workshop/></main>
    <tooltips.Tooltips/>
  </div>
}
