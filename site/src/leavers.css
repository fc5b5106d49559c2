.departures {
  margin: 0;
  padding: 0.4rem 0.8rem;
  border-radius: 10px;
  background: #08602f;
  color: #fff;
  font-size: 0.94rem;
  line-height: 1.3;
  list-style: none;
}

li { margin: 0; }
