import icons { Icon }
import ./views/arrange { Arrange }

view Page() {
  <div class="app">
    <header class="masthead">
      <div class="title">
        <span class="logo"><Icon name={icons.hand}/></span>
        <hgroup>
          <h1>"Sightline"</h1>
          <p>"Meeting layouts that keep your interpreter in view"</p>
        </hgroup>
      </div>
    </header>
    <main><Arrange/></main>
  </div>
}
