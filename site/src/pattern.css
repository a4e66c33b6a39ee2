section { display: grid; gap: 0.6rem }
h2 { margin: 0; font: italic 400 1.1rem/1.2 var(--font-heading) }
h2::first-letter { text-transform: uppercase }

label { display: flex; align-items: center; gap: 0.5rem }
label input { width: 4.5rem }
small { order: 1; width: 100%; color: var(--primary-text) }

.wools { display: flex; align-items: center; gap: 0.5rem }
.wools span { margin-left: auto; color: var(--faded-ink) }
.wools input {
  appearance: none;
  width: 1.75rem;
  height: 1.75rem;
  margin: 0;
  border: 1px solid #0005;
  border-radius: 50%;
  background-image: repeating-linear-gradient(125deg, #0000 0 4px, #0002 4px 5px);
  cursor: pointer;
}

.wools input::before, .wools input::after { content: none }
.wools input:checked { box-shadow: 0 0 0 2px var(--paper), 0 0 0 4px var(--ink) }
