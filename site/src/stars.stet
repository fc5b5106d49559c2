import ./score { star_lines }

pub view Stars(count: Int) {
  <span class="stars" role="img" aria-label="{count} of {star_lines.size} stars">
    <span class="earned">{"★".repeat(count)}</span>
    <span class="dim">{"★".repeat(star_lines.size - count)}</span>
    <span class="hollow">{"☆".repeat(star_lines.size - count)}</span>
  </span>
}
