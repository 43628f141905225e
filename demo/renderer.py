#!/usr/bin/env python3
"""A pretend page renderer, with each of the usual ways of ignoring a cancellation.

    renderer.py PORT [STAGE=REACTION ...]

GET /render/JOB streams a line for each stage, and breaks off if the job is canceled.
GET /cancel/JOB cancels it. The server exits by itself after ten minutes.

The stages are parse, layout, images and save, and one that isn't named is skipped. A reaction is:
stop, boundary (finish the stage), ignore (finish the job), leak (stop, but abandon a file and a
helper) or crash.
"""
import hashlib
import os
import signal
import subprocess
import sys
import tempfile
import threading
import time
from http.server import BaseHTTPRequestHandler, ThreadingHTTPServer

STAGE_SECONDS = 1.0
CLEANUP_SECONDS = 0.3
DEFAULT_STAGES = ["parse=stop", "images=boundary", "save=ignore", "layout=ignore"]

reactions = dict(stage.split("=") for stage in sys.argv[2:] or DEFAULT_STAGES)
jobs = {}
leaked = []


def keep_going(should_stop):
    end = time.monotonic() + STAGE_SECONDS
    while time.monotonic() < end and not should_stop():
        yield


def use_processor():
    hashlib.sha256(bytes(500_000))  # Hashing lets other threads, such as a cancel's, run.


def compute(should_stop):
    for _ in keep_going(should_stop):
        use_processor()


def clean_up():
    while time.thread_time() < CLEANUP_SECONDS:
        use_processor()


def run_helper(should_stop):
    helper = subprocess.Popen(["sleep", str(STAGE_SECONDS)])
    while helper.poll() is None and not should_stop():
        time.sleep(0.005)
    helper.kill()
    helper.wait()


def write(should_stop):
    with tempfile.TemporaryFile(buffering=0) as page:
        for _ in keep_going(should_stop):
            page.write(bytes(20_000))
            time.sleep(0.01)


STAGES = {"parse": compute, "layout": compute, "images": run_helper, "save": write}


class Job:
    def __init__(self):
        self.reaction = None
        self.canceled_with = None  # the reaction of the stage that the cancellation arrived in

    def run(self, announce):
        """Returns whether the job was completed."""
        for name, self.reaction in reactions.items():
            announce(f"stage: {name}\n")
            STAGES[name](lambda: self.canceled_with in ("stop", "leak"))
            if self.canceled_with not in (None, "ignore"):
                return False
        return True

    def cancel(self):
        self.canceled_with = self.reaction
        if self.reaction == "crash":
            os._exit(1)
        if self.reaction == "leak":
            leaked.append(open(__file__))
            leaked.append(subprocess.Popen(["sleep", "600"]))


class Handler(BaseHTTPRequestHandler):
    protocol_version = "HTTP/1.1"

    def do_GET(self):
        _, action, name = self.path.split("/")
        self.close_connection = True
        if action == "render":
            self.render(name)
        elif job := jobs.get(name):
            job.cancel()
            self.send_response(204)
            self.end_headers()
        else:
            self.send_error(404)

    def render(self, name):
        jobs[name] = Job()
        self.send_response(200)
        self.send_header("Transfer-Encoding", "chunked")
        self.end_headers()
        if jobs[name].run(self.send_chunk):
            self.send_chunk("")
        del jobs[name]

        # Cleanup follows every job, canceled or not, once the client has its answer.
        threading.Thread(target=clean_up).start()

    def send_chunk(self, text):
        try:
            self.wfile.write(f"{len(text):x}\r\n{text}\r\n".encode())
        except OSError:
            pass  # The client has gone, which this renderer takes no notice of.

    def log_message(self, *_):
        pass


signal.alarm(600)
ThreadingHTTPServer(("127.0.0.1", int(sys.argv[1])), Handler).serve_forever()
