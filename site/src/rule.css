.rule { position: absolute; inset-inline: 0; border-top: 1px solid var(--border) }
.rule span {
  position: absolute;
  right: 100%;
  padding-right: 7px;
  translate: 0 -50%;
  white-space: nowrap;
}
