import ./views/board { Board }
import ./views/masthead { Masthead }

view Page() {
  <div class="page">
    <Masthead/>
    <main><Board/></main>
  </div>
}
