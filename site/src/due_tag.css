/* It has an outline and no fill, since a printer may leave out backgrounds. */
.due-tag {
  flex: none;
  padding: 0 0.3em;
  border: 1.5px solid var(--due);
  border-radius: 0.2rem;
  color: var(--due);
  font-size: 0.8em;
  font-weight: 700;
  line-height: 1.25;
  white-space: nowrap;
}
