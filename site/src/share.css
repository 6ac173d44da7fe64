.share { width: 520px; max-width: calc(100vw - 16px) }

textarea {
  width: 100%;
  min-height: 0;
  max-height: 30vh;
  word-break: break-all;
  resize: none;
}

[role="status"] { min-height: 1lh; margin-block: 8px 0 }
