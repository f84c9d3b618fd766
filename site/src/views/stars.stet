import icons { Icon }

pub view Stars(count: Int) {
  <span class="stars" role="img" aria-label="{count} of 3 stars">
    for star in 0..3 { <Icon name={icons.star} class.earned={star < count}/> }
  </span>
}
