.year { display: grid; gap: 13px; touch-action: pan-y pinch-zoom; user-select: none; -webkit-user-select: none }

.month { display: grid; grid-template-columns: 2.4rem minmax(0, 1fr) 2.7rem; align-items: center }
.month h3 { margin: 0; font-size: 0.95rem }
.month h3 small { display: block; height: 0; color: var(--muted-foreground); font-size: 0.68rem; font-weight: 400; line-height: 1 }
.heading { margin-bottom: -2px; color: var(--muted-foreground); font-size: 0.7rem; text-align: center }

.days { grid-column: 2; display: grid; grid-template-columns: repeat(37, minmax(0, 1fr)) }
.days > :not(.arch) { grid-row: 2 }
.weekday { display: none }

.left { text-align: end; font-weight: 600; font-variant-numeric: tabular-nums }
.left.overdrawn { color: var(--overdrawn) }

.day {
  position: relative;
  display: grid;
  place-items: center;
  width: 100%;
  height: clamp(23px, (100vh - 550px) / 12, 36px);
  min-height: 0;
  padding: 0;
  border: 1px solid var(--sheet);
  border-radius: 6px;
  background: linear-gradient(135deg, var(--am) 50%, var(--pm) 50%) padding-box;
  color: var(--foreground);
  font-size: clamp(0.68rem, 1.2cqw, 0.85rem);
  font-variant-numeric: tabular-nums;

  /* This keeps the cursor clear of the sticky toolbar and readout. */
  scroll-margin-block: 8rem 6rem;
}

.day:hover:enabled { border-color: var(--muted-foreground) }
.day:disabled { opacity: 0.35 }
.day.am-rest.pm-rest { color: var(--muted-foreground) }
.day.named { font-weight: 700; box-shadow: inset 0 -3px var(--holiday) }
.day[aria-current="date"] { border: 2px solid var(--foreground); font-weight: 700 }
.day.overdrawn { --vacation: var(--overdrawn-fill); font-weight: 700; text-decoration: underline wavy }

.day.in-break { --rest: color-mix(in srgb, var(--vacation) 35%, var(--sheet)) }
.day.suggested.am-vacation.pm-vacation { background: color-mix(in srgb, var(--vacation) 60%, var(--sheet)) }
.day.suggested:not(:focus-visible) { outline: 1px dashed var(--primary-text); outline-offset: -2px }

/* The arches have a row that takes no room. Chromium prints an absolute one in the wrong columns. */
.arch {
  position: relative;
  grid-row: 1;
  margin-top: -9px;
  display: flex;
  justify-content: center;
  height: 9px;
  border: 1.5px solid var(--primary-text);
  border-bottom: 0;
  border-radius: 40px 40px 0 0 / 9px 9px 0 0;
}

.arch.continued { border-left: 0; border-top-left-radius: 0 }
.arch.continues { border-right: 0; border-top-right-radius: 0 }

.keystone {
  flex: none;
  width: auto;
  height: 14px;
  min-height: 0;
  margin-top: -6px;
  padding: 0 7px;
  border-radius: 7px;
  background: var(--primary);
  color: var(--primary-foreground);
  font-size: 0.66rem;
  font-weight: 700;
  line-height: 14px;
  white-space: nowrap;
}

/* A folded corner marks a day on which leave expires. */
.day.expiry::after {
  content: "";
  position: absolute;
  inset: -1px -1px auto auto;
  border: 5px solid var(--expiring);
  border-bottom-color: transparent;
  border-left-color: transparent;
}

.am-work { --am: var(--work) }
.pm-work { --pm: var(--work) }
.am-rest { --am: var(--rest) }
.pm-rest { --pm: var(--rest) }
.am-holiday { --am: var(--holiday) }
.pm-holiday { --pm: var(--holiday) }
.am-vacation { --am: var(--vacation) }
.pm-vacation { --pm: var(--vacation) }
.am-sick { --am: var(--sick) }
.pm-sick { --pm: var(--sick) }
.am-family { --am: var(--family) }
.pm-family { --pm: var(--family) }
.am-unpaid { --am: var(--unpaid) }
.pm-unpaid { --pm: var(--unpaid) }

/* Where a month won't fit on one line, it wraps into weeks. */
@container (width < 760px) {
  .year { grid-template-columns: repeat(auto-fill, minmax(210px, 1fr)); gap: 20px }
  .heading, .arch { display: none }
  .month:not(.heading) { grid-template-columns: 1fr auto; align-content: start }
  .month h3 small { display: inline; font-size: 0.85rem }
  .days { grid-area: 2 / 1 / auto / -1; grid-template-columns: repeat(7, minmax(0, 1fr)) }
  .days > :not(.arch) { grid-row: auto }
  .weekday { display: block; color: var(--muted-foreground); font-size: 0.7rem; text-align: center }
  .left::after { content: " left"; color: var(--muted-foreground); font-weight: 400 }
  .day { height: 38px; font-size: 0.85rem }
}
