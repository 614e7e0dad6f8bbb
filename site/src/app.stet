// The frame of the page. Its address is all in the query string, so any static host can serve it.
import icons { Icon }
import ./views/households { Households }

view Page(household: Text = "") at "/" {
  <div class="shell">
    <header>
      <a class="brand" href="/"><Icon name={icons.split}/>"Interview and Callback"</a>
    </header>
    <Households chosen={household}/>
  </div>
}
