// A dialog's title, with its Close button.
pub view DialogHeading(title: Str, on.close) {
  <div class="top">
    <h2>{title}</h2>
    <button on.click={on.close()}>"Close"</button>
  </div>
}
