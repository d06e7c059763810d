// What the clerk does in the scripts.
const bases = { Kestrel: 45, Marlin: 55, Oryx: 70, Wren: 37 }

// Capacities are in tenths of an Ah above the model's base, and resistances in hundredths above 1 mΩ.
export const fullStock = i => ({ tenths: 37 * i % 101, hundredths: 53 * i % 97, day: i })

// Books 500 of every model in place of the made-up stock.
export async function bookStock(tab, describe) {
  const rows = Object.entries(bases).flatMap(([model, base]) => Array.from({ length: 500 }, (_, i) => {
    const { tenths, hundredths, day } = describe(i)
    const received = new Date(Date.UTC(2024, 0, 1 + day)).toISOString().slice(0, 10)
    const readings = [(base + tenths / 10).toFixed(1), (1 + hundredths / 100).toFixed(2)]
    return [`${model[0]}-${i}`, model, "E01", ...readings, received].join()
  }))
  await tab.click("Test records")
  await tab.click("Book a delivery…")
  await tab.enter("Or paste its text", ["Module,Model,Shelf,Capacity,Resistance,Received", ...rows].join("\n"))
  await tab.click("Remove it, with its records and sales")
  await tab.click("Book this delivery")
  await tab.click("Remove it and book")
  await tab.shows("Booked 2,000 modules.")
  await tab.click("Find sets")
}

export async function widenSpreads(tab) {
  await tab.enter("Capacity spread", "5")
  await tab.enter("Resistance spread", "0.5")
}

export async function openSet(tab, customer) {
  await tab.click("Hold set 1")
  await tab.enter("Customer", customer)
}

export async function holdSet(tab, customer) {
  await openSet(tab, customer)
  await tab.click("Hold this set")
  await tab.shows(`modules for ${customer}.`)
}

export async function sellHold(tab, number, customer) {
  await tab.click(`Sell hold ${number}`)
  await tab.click("Sell the set")
  await tab.shows(`modules to ${customer}.`)
}

// Waits for the hold form to close, or to say why it won't.
export function outcomeOfHold(tab) {
  return tab.until(() =>
    document.querySelector("dialog[open]") ? document.querySelector("dialog .alert")?.textContent : "held")
}

// The customer and the number on each card of Held or Sold.
export async function cards(tab, screen) {
  await tab.click(screen)
  return (await tab.texts(".hold hgroup")).map(text => text.split(" · ")[0])
}
