// Plans as the page saves them.
export const day = date => Date.parse(date) / 86_400_000
export const cell = date => `day-${day(date)}`

// Thirty days each January 1, from 2027, with no limit.
export function germany(vacation = []) {
  const bookings = []
  for (let on = day(vacation[0]); on <= day(vacation[1]); on++) {
    if ((on + 3) % 7 < 5) bookings.push([on, { morning: "vacation", afternoon: "vacation" }])
  }

  const earning = { rate: 30, period: "year", timing: "year_start" }
  return { holidays: { region: "germany" }, allowance: { start: day("2027-01-01"), earning }, bookings }
}

// 25 days each April 1, from 2026. Five can be kept until June.
export const london = {
  holidays: { region: "england" },
  allowance: {
    start: day("2026-04-01"),
    earning: { rate: 25, period: "year", timing: "year_start" },
    carryover_limit: 10,
    carryover_month: 6,
    years: { first_month: 4 },
  },
}
