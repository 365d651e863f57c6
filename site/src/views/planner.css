.planner { --gap: 0.4rem; flex: none; flex-wrap: nowrap; max-width: 100%; background: none }

label {
  display: flex;
  align-items: center;
  gap: 0.4rem;
  min-width: 0;
  color: #d3dcd3;
  font-size: 0.8rem;
  font-weight: 400;
  white-space: nowrap;
}

select {
  width: 8rem;
  min-width: 0;
  height: 1.75rem;
  min-height: 0;
  padding-block: 0;
  border-color: #fff3;
  background-color: var(--baize);
  font-size: 0.8rem;
  text-overflow: ellipsis;
}

button { flex: none; border-color: #fff3; background: var(--baize); font-size: 0.8rem }
button:enabled:hover { background: #ffffff2e }
