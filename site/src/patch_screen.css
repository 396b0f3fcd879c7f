.patch {
  display: grid;
  grid-template-columns: repeat(auto-fill, minmax(15.5rem, 1fr));
  gap: 1rem;
  margin: 0;
  padding: 0;
  list-style: none;
}
.patch li {
  display: flex;
  flex-direction: column;
  align-items: center;
  gap: 0.35rem;
  margin: 0;
  text-align: center;
  overflow-wrap: anywhere;
}
.plot {
  display: flex;
  align-items: end;
  justify-content: center;
  width: 100%;
  height: 8.5rem;
  margin-bottom: 0.4rem;
  padding-bottom: 0.4rem;
  border-radius: var(--radius);
  background: var(--leaves);
  --art-size: 100%;
}
.pumpkin-name { font-size: 1.2rem }
small { margin-bottom: auto; padding-bottom: 0.6rem }
.patch button { margin-top: 0.5rem }
