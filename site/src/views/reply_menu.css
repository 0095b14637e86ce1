.recipient {
  margin: 0;
  padding: 5px 10px;
  font-size: 0.8rem;
  font-weight: 700;
}

.choice { padding: 9px 10px; font-size: 1rem }
