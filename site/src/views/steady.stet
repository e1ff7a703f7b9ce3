// Takes the room of `longest` whatever it says, so that no control moves as its words change.
pub view Steady(longest: Str, children: view()) {
  <span class="steady" data-longest={longest}><span>children()</span></span>
}
