.problems { display: grid; gap: 0.6rem; margin: 0; padding: 0; list-style: none; }
.problems li { position: relative; margin: 0; padding-left: 1.25rem; line-height: 1.35; }
.problems span { display: block; }

.problems li::before {
  content: "";
  position: absolute;
  top: 0.28rem;
  left: 0;
  border: 5px solid var(--destructive);
}
