// Small pieces that several views use.
import icons { Icon }

pub view DialogHeader(title: Str, on.close) {
  <header class="dialog-header">
    <h2>{title}</h2>
    <button class="icon ghost" aria-label="Close" on.click={on.close()}>
      <Icon name={icons.x}/>
    </button>
  </header>
}
