import browser

// Puts the cursor in a one-line field, and selects its value so that typing replaces it.
pub action put_in(id: HtmlName) {
  restart if running

  Window.focus(id)
  await next_draw()
  if document.get_element_by_id(id)?.as<HTMLInputElement>() is some(field) { field.select() }
}
