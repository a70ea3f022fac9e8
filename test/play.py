#!/usr/bin/env python3
"""Plays on the built server over real sockets."""
import asyncio
import os

PORT = int(os.environ["PORT"])


class Client:
    @classmethod
    async def join(cls, name, table):
        self = cls()
        self.name = name
        self.reader, self.writer = await asyncio.open_connection("127.0.0.1", PORT)
        self.send(f"join {name} {table}")
        await self.read_until(f"{name} sits down")
        return self

    def send(self, line):
        self.writer.write(line.encode() + b"\r\n")

    async def read_until(self, text):
        """Returns the next line that has the text."""
        while True:
            line = (await self.reader.readline()).decode()
            assert line, f"{self.name} was disconnected while waiting for {text!r}"
            if text in line:
                return line


async def fill_table(table):
    clients = [await Client.join(f"p{seat}", table) for seat in range(6)]
    await clients[0].read_until("p0, p1, p2, p3, p4, p5")


async def main():
    server = await asyncio.create_subprocess_exec(
        os.environ["PROGRAM"], "--listen", f"127.0.0.1:{PORT}", stdout=asyncio.subprocess.PIPE
    )
    try:
        assert b"listening" in await server.stdout.readline()
        await asyncio.wait_for(asyncio.gather(*(fill_table(f"t{i}") for i in range(40))), 120)
    finally:
        server.terminate()
        code = await server.wait()
    assert code == 0, f"the server exited with {code}"


asyncio.run(main())
