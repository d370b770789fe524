.message {
  container-type: inline-size;
  display: flex;
  align-items: center;
  justify-content: center;
  gap: 1rem;
  flex: none;
  width: 100%;
  min-height: 4rem;
  max-width: 38rem;
  margin: 0 auto;
  padding: 0.5rem 0.6rem 0.5rem 1.1rem;
  border-radius: 1rem;
  font-size: 1rem;
}

p { margin: 0; line-height: 1.3; overflow-wrap: anywhere; }
button { flex: none; min-height: 2.75rem; font-weight: 700; }
.choices { display: flex; flex: none; gap: 0.5rem; }
.ice { border-color: #8fc3dc; background: #d9effa; color: #124a66; }
.ice:hover { background: #c3e4f5; }
.message-playing { text-align: center; }
.message-served, .message-spoiled { background: var(--cream); color: var(--ink); font-weight: 600; }

@media (max-width: 30rem), (max-height: 32rem) {
  .message { min-height: 3.4rem; padding-block: 0.3rem; font-size: 0.875rem; }
}

/* Two buttons would squeeze the words out of a narrow message, so their labels take two lines. */
@container (width < 28rem) {
  .choices:has(.ice) button { width: 4.3em; height: auto; padding: 0.2rem 0.3rem; line-height: 1.15; white-space: normal; }
}
