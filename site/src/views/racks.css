.store { container-type: inline-size }
.racks { display: grid; grid-template-columns: repeat(2, 1fr); gap: 0.6rem; max-width: 56rem }

@container (min-width: 40rem) {
  .racks { grid-template-columns: repeat(4, 1fr) }
}

small { color: var(--muted-foreground); font-size: 0.75rem }
.rack > small { display: block; text-align: center }

.shelf {
  display: flex;
  align-items: end;
  gap: 3px;
  height: 1.65rem;
  padding-inline: 4px;
  border: 2px solid light-dark(#a9b8ba, #55666a);
  border-top: 0;
}

.shelf small { align-self: center }

.slot {
  flex: 0 1 3.6rem;
  border: 1px solid #0000;
  border-radius: 4px 4px 0 0;
  background: light-dark(#d3e6f7, #2c4763);
  font: 0.7rem / 1.15rem ui-monospace, monospace;
  text-align: center;
  white-space: nowrap;
}

.slot[data-status="opened"] { border: 1px dashed var(--input); border-bottom: 0; background: none; color: var(--muted-foreground) }

.slot:is([data-status="expired"], [data-status="quarantined"]) {
  background: var(--destructive-soft);
  color: var(--destructive);
  text-decoration: line-through;
}

.slot.marked { border: 1px solid #8f6208; background: #ffc75e; color: #000; font-weight: 700; box-shadow: 0 0 8px #ffc75e }
