import icons { Drawing, Icon }

// A button that shows only an icon, and gives its name in a tooltip.
pub view IconButton(label: Str, icon: Drawing, ...button) {
  <button class="icon ghost" aria-label={label} data-tip={label} ...><Icon name={icon}/></button>
}
