// Each of these is run in a page, and breaks one step of a save until `window.mend` is called.
export const faults = {
  "the lock is refused": () => {
    navigator.locks.request = () => Promise.reject(new DOMException("", "SecurityError"))
    window.mend = () => delete navigator.locks.request
  },

  "the database fails": () => {
    const { transaction } = IDBDatabase.prototype
    IDBDatabase.prototype.transaction = () => { throw new DOMException("", "UnknownError") }
    window.mend = () => { IDBDatabase.prototype.transaction = transaction }
  },

  // A transaction that always has another request to make never ends.
  "the database stalls": () => {
    const { transaction } = IDBDatabase.prototype
    IDBDatabase.prototype.transaction = function (...args) {
      const [name] = this.objectStoreNames
      const store = transaction.call(this, name, "readwrite").objectStore(name)
      const keepBusy = () => {
        if (IDBDatabase.prototype.transaction != transaction) store.count().onsuccess = keepBusy
      }
      keepBusy()
      return transaction.apply(this, args)
    }
    window.mend = () => { IDBDatabase.prototype.transaction = transaction }
  },

  "reading a file fails": () => {
    File.prototype.arrayBuffer = () => Promise.reject(new DOMException("", "NotReadableError"))
    window.mend = () => delete File.prototype.arrayBuffer
  },

  "reading a file gets no answer": () => {
    File.prototype.arrayBuffer = () => new Promise(() => {})
    window.mend = () => delete File.prototype.arrayBuffer
  },

  "there's no room": () => {
    const { put } = IDBObjectStore.prototype
    IDBObjectStore.prototype.put = () => { throw new DOMException("", "QuotaExceededError") }
    window.mend = () => { IDBObjectStore.prototype.put = put }
  },
}

// This one has to be run before the page starts.
export function refuseToOpen() {
  const open = IDBFactory.prototype.open
  window.mend = () => { IDBFactory.prototype.open = open }
  IDBFactory.prototype.open = () => { throw new DOMException("", "SecurityError") }
}
