.hint {
  flex: none;
  min-height: calc(3lh + 20px);
  margin: 0;
  padding: 10px 14px;
  border-top: 1px solid var(--border);
  background: var(--popover);
  color: #d5d7ee;
  line-height: 1.35;
}

@media (max-width: 600px), (max-height: 560px) {
  .hint { min-height: calc(2lh + 14px); padding: 7px 12px; font-size: 0.8rem }
}
