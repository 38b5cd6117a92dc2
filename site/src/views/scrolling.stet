// A dialog opens scrolled to the button that has the focus, which may be far below its picture.
pub fn scroll_back_to_top(dialog_id: Str) {
  await next_draw()
  Window.scroll(dialog_id, 0, 0)
}
