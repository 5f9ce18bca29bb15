.earlier { margin: 0; padding: 0; list-style: none; --gap: 0.5rem }

.earlier button {
  justify-content: start;
  width: 100%;
  height: auto;
  text-align: start;
  overflow-wrap: anywhere;
  white-space: normal;
}
