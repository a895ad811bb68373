.log-dialog { width: min(660px, 100vw - 24px); max-width: none }
p { margin: 0 }
.chooser {
  display: flex;
  flex-wrap: wrap;
  align-items: center;
  gap: 8px 12px;
  padding: 12px;
  border: 1px dashed var(--input);
  border-radius: 8px;
}
.file-name, .refusal { min-width: 0; overflow-wrap: anywhere }
