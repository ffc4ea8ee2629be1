// Plans as the page saves them.
export const day = date => Date.parse(date) / 86_400_000
export const cell = date => `day-${day(date)}`

// Thirty days each January 1, from 2027, with no limit.
export function germany(vacation = []) {
  const bookings = []
  for (let on = day(vacation[0]); on <= day(vacation[1]); on++) {
    if ((on + 3) % 7 < 5) bookings.push([on, { morning: "vacation", afternoon: "vacation" }])
  }

  const earning = { rate: 30, period: "year", timing: "year_start" }
  return { holidays: { region: "germany" }, allowance: { start: day("2027-01-01"), earning }, bookings }
}
