// The word that marks a due restaurant wherever it's listed.
pub view DueTag() {
  <span class="due-tag">"Due"</span>
}
