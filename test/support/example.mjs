// The example's rig and routes, with no saved setups, for a script to change.
export function exampleJob() {
  const route = (name, ...bridges) => ({ name, bridges });
  return {
    rig: {
      blade: {
        length: 7800,
        weight: 26400,
        balance: 2460,
        zones: [[3, 17], [22, 40], [420, 505], [530, 620]].map(([from, to]) => ({ from, to })),
      },
      vehicle: {
        steer: { axles: 1, empty: 6200 },
        drive: { axles: 2, empty: 5400 },
        trailer: { axles: 4, empty: 11800 },
        steer_minimum: 7500,
        wheelbase: 576,
        turntable: 54,
        cab_room: 400,
        shortest_span: 2000,
        block_weight: 250,
        blocks: 12,
        nose: 240,
        deck: 360,
      },
      setup: { front: 30, rear: 550 },
    },
    routes: [
      route("Coast road",
        { name: "Harbour swing bridge", per_axle: 10500, whole: 56000 },
        { name: "Saltmarsh viaduct", drive: 22000, trailer: 24500 }),
      route("Forest road",
        { name: "Sawmill bridge", steer: 9500, drive: 19800, trailer: 25500 },
        { name: "Larch Burn culvert", per_axle: 11000 }),
      route("Moor pass",
        { name: "Quarry overpass", per_axle: 11500, whole: 54000 },
        { name: "High Tarn arch", drive: 23000, trailer: 22000 }),
      route("Valley lanes",
        { name: "Old Mill bridge", drive: 17000, trailer: 27000 },
        { name: "Abbey causeway", per_axle: 10000, whole: 52000 }),
    ],
    saved: [],
  };
}

export const driveLimited = (name, drive) => ({ name, bridges: [{ name: "Bridge 1", drive }] });

// Returns a function that draws whole numbers below a limit, and the same ones on every run.
export function seeded(seed) {
  return (limit) => (seed = seed * 48271 % 2147483647) % limit;
}
