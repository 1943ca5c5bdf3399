{
  "manifest_version": 3,
  "name": "A stand-in for a screen reader",
  "version": "1",
  "automation": { "desktop": true },
  "background": { "service_worker": "reader.js" }
}
