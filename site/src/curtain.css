.curtain {
  height: 2.75rem;
  padding-inline: 1.2rem;
  border-radius: 2rem;
  background: #b02a3c;
  color: #fff;
  font-size: 1rem;
  font-weight: 700;
}
