// The top of the paper, and of its almanac.

pub view Masthead(left: Str, right: Str) {
  <p class="masthead">
    <span>{left}</span>
    <strong>"The Evening Gutter"</strong>
    <span>{right}</span>
  </p>
}
